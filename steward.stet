// Decides which couriers can take cash orders, and when they should deposit or collect change.
