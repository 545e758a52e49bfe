// The example's file, for the scripts here and for the tests in src. A script can't import a .tests
// file, so it isn't with the other samples.
pub const example: [u8] = embed "../examples/camp.json"
