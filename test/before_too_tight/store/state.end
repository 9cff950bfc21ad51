
117394665 13586 16 2 8360
