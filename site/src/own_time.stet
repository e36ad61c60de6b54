// Hears a player who keeps the rhythm in his own time, and not the clicks'.
