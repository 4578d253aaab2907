canvas { display: block; width: 100%; height: 100%; cursor: pointer; touch-action: none }
