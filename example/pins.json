{
  "text": {"red": "#ff8a85", "gray": "#a2a5b0"},
  "highlight": {"yellow": "#544a12"}
}
