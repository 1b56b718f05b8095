// Releases the sales, conversions and purchases that carry a pension fund to a new mix.
