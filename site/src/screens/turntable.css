.turntable { cursor: grab; touch-action: pinch-zoom; user-select: none; }
.turntable:active { cursor: grabbing; }
.turntable.locked { cursor: default; touch-action: auto; }
