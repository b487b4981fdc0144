// Evens out red blotches in a newborn's portrait, and keeps its fine detail.
