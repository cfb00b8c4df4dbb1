.award h2 { margin: 0; font-size: 1.15rem }
.award > p { margin: 0 }
.lowering { overflow-wrap: anywhere }
.terms dd { font-size: 1.6rem; font-weight: 650 }

@media print { button, .award :global(.form-dialog footer button) { display: none } }
