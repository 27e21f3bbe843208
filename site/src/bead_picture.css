/* A gradient stops working if its svg has `display: none`. */
.glass-colors { position: absolute; width: 0; height: 0 }
.glint { fill: #fff; opacity: 0.75 }
