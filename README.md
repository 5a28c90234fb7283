# Two Minutes of Totality

A full-screen terminal program that plans and rehearses the photographs of a total eclipse.
