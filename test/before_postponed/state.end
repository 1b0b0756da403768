
4212042557 6616 13 2 4061
