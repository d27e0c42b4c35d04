# Refrigerated container voyage orders

An HTTP service that gives refrigerated containers their temperature programs, and tracks whether each cold treatment can finish before the ship arrives.
