# Snails Ate the Mail

A word game where one team writes a message to survive nibbling, and the other chooses which
letters to eat. It's a TCP server that players reach with a plain line-by-line client.
