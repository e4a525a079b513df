# Layouts can share a table, since each ignores the lines that it can't use.
partial

compose , a -> ą
compose , A -> Ą
compose . z -> ż
compose . Z -> Ż
compose s s -> ß
compose s -> ß
