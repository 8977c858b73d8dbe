// For audit.tests. Only this module can write `cloth_brought`.
pub fn overstate_cloth_brought(edit state: State, area: Int) { state.cloth_brought += area }
