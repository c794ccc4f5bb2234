# Corrections to the map of pottery.txt, as agreed with the client.

# The basket and the checkout are hosted elsewhere.
skip /basket
skip /home-old

move /classes/book under /classes/glazing

design /products/* Product
design /shop/* Category
design /journal/archive/* Article list
design /journal Article list
design /journal/* Article
design /christmas-2023 Article
