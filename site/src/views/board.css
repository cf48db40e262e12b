.tool-knife { cursor: pointer }
.tool-pencil { cursor: crosshair; touch-action: none }
