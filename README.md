# Keeping the Combines Moving
A library, called from C, that plans how harvesters, grain carts and trucks bring in a crop before the rain.
