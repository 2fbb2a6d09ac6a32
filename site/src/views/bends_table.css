.kept-from { font-size: 0.8em }
