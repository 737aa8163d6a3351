# Turbine Weather Windows

An HTTP service that books wind turbine repairs into calm forecast periods, and chooses the times
that sacrifice the least electricity.
