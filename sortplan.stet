// Sends each partly legible address to the most precise bin that all of its readings agree on.
