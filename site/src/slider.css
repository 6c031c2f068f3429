input { touch-action: pan-y }
input::-webkit-slider-container { pointer-events: none }
