// Games as earlier releases really saved them, which have to go on loading.

// From the release before there were parties. Two surveyors are out, and Devil's Stair is recalled.
pub const save_before_parties: Str = embed "save_before_parties.json"

// From the release that had parties, but no drawing of pay. Only Wreckers' Bight is left for the
// foot rod, and that survey is recalled at step 604,800.
pub const save_before_drawing: Str = embed "save_before_drawing.json"
