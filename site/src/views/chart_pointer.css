#chart { display: block; width: 100%; border-radius: 14px; user-select: none; touch-action: manipulation }
.water { cursor: crosshair }
