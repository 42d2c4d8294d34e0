.warning-counts { --gap: 0.4rem }
.out-of-date { margin: 0 0 0.4rem }
