# The Corner Grocery

A shopkeeping game for the terminal, where customers quietly substitute for missing goods, so the
sales figures mislead you about what the neighborhood really wants.
