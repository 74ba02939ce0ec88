form { max-width: 46rem }
