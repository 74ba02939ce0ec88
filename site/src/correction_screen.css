form { max-width: 46rem }
.shelter { overflow-wrap: anywhere }
.shelter small { display: block }
