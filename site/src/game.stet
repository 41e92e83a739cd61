// The page's state: the kitchen, and which jar is being looked at.
import ./rules/names { JarName }
import ./rules/opening { inherited_kitchen }

pub var kitchen = inherited_kitchen()
pub var chosen = JarName.agnes

pub fn choose(name: JarName) { @chosen = name }
