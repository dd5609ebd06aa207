# Bring the Block Back

Reconnects a neighborhood's buildings to a generator in overlapping steps, allowing for starting
surges and keeping its three phases balanced.
