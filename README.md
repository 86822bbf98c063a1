# Nearest allowed laser settings
A library for C programs. It compiles a pulsed laser's coupled limits, and turns a customer's
request into the nearest allowed setup and an order for changing the settings.
