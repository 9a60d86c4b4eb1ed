# Clean Stores for the Island

An HTTP service on Postgres that follows supplies through inspection, sealing and storage on their way to pest-free islands, and decides which containers may board the boat.
