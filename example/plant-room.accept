# The laser scan's noise
tolerance 5
tolerance air water 10

# The engineer has approved a hole in the beam.
accept duct beam-1 120 deep
