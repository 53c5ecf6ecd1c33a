{
  "text": "#e6e6ea",
  "background": "#1e1f26",
  "link": "#7cc4ff",
  "quote": "#2e303b",
  "palette": [
    "#ff8a85", "#ffb86c", "#f1e479", "#84dd8b", "#6fe0d6", "#a8b1ff", "#e0a0f5", "#a2a5b0",
    "#5c2326", "#544a12", "#1d4a28", "#1f3d63"
  ]
}
