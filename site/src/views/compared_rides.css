.kept { white-space: nowrap }
.kept span { font-size: 0.85em }
