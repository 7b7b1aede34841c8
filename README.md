# optable

Works out the precedence and associativity of binary operators from examples of how expressions group.
