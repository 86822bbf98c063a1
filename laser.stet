// Turns a customer's request into the nearest setup that a pulsed laser's limits allow.
