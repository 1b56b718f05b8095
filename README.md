# Portfolio Transition Pacer

A library for Rust that says what a pension fund should sell, convert or buy next on its way to a new mix.
