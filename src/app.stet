// The state of the editor, and what the fitter can do to it. It knows nothing of keys or files.
import ./design { Design }

pub type App { pub readonly design: Design }

pub fn App.new(take design: Design) -> App { App { design } }
