.file { justify-self: start; min-height: 2.9rem; padding-inline: 2rem; font-size: 1.05rem }
.shelter { max-width: 26rem }
.latest small { margin-top: 0.3rem; overflow-wrap: anywhere }
.latest small + small { margin-top: 0 }

@media (width < 40rem) {
  .file { justify-self: stretch; width: 100% }
}
