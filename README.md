# The Waiter's Mixed Words

A word puzzle for the terminal, about a waiter who trades the opening sounds of a table's orders.
