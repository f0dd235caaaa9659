.undo { flex: none; border-color: #9cc8ff44; background: #24466b; touch-action: manipulation; }
