# redblue
Gives every node of a network two next hops toward a root, a red one and a blue one, whose paths share no point of failure unless the network makes that unavoidable.
