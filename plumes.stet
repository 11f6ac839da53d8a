// Finds methane plumes in the readings of a survey drive. This is what the crew's C program calls.
