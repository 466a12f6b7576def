.vacated { visibility: hidden }
.under-keep { flex-basis: 100%; margin: -0.2rem 0; text-align: end }
