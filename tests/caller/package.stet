stet 55

// The scripts in test/ copy this folder's code into a new project, since it only builds there. This
// file keeps stet from taking that code for part of the package.
