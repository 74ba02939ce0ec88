.basics { display: flex; flex-wrap: wrap; gap: 1rem 2.5rem }

/* The buttons line up with the field, under its label, even when a message appears below it. */
.field-with-buttons { display: flex; align-items: start; gap: 0.5rem }
.field-with-buttons > :not(:first-child) { margin-top: calc(1lh + 0.375rem) }
.party > :first-child { width: 6rem }

legend { font-size: 1.1rem; font-weight: 600 }
legend + p { margin-block: -0.5rem 0 }
