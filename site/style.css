@import "stet/look";

@palette { color: #e9b850 }

#tank { display: block; width: 100%; aspect-ratio: 2; touch-action: none; }
