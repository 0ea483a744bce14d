h2 { margin: 6px 0 0; font-size: 14px }
p { margin: 0 }
