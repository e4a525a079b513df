partial

chain dead:acute space -> ´
chain dead:acute a -> á
chain dead:acute e -> é
chain dead:acute E -> É

chain dead:grave space -> `
chain dead:grave a -> à
chain dead:grave e -> è
chain dead:grave E -> È

chain dead:circumflex space -> ^
chain dead:circumflex a -> â
chain dead:circumflex e -> ê
chain dead:circumflex E -> Ê

chain dead:caron space -> ˇ
chain dead:caron c -> č
chain dead:caron C -> Č
chain dead:caron s -> š
chain dead:caron S -> Š

chain dead:circumflex dead:acute e -> ế
chain dead:circumflex dead:acute E -> Ế
