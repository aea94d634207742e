# Alongside the Mail Ship

A game for the terminal: hold a launch beside a ship that will not stop, and swing the mail across.
