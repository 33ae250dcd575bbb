canvas { flex: none; width: 200px; height: 200px; cursor: grab; touch-action: none }
canvas:active { cursor: grabbing }
