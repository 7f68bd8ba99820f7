/* On a phone the table pulls its buttons together, which leaves no room for a finger. */
button.icon { margin-inline: 0 }
