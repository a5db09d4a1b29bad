// Finds a lead-in that ends an item with no list beneath it, as in "(b) lock up, but shall not:",
// and puts the items that follow under it. They're still cited by their own labels.
