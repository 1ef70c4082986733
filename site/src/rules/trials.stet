// This module is built as Wasm, which runs trial days about three times as fast. Only a worker may
// call it, or the page would have to download it before starting.
import ./advice { Advice }
import ./cure { Mishap }
import ./shortfall { Shortfall }

export fn advise_on(fall: Mishap) -> Advice { advice.advise_on(fall) }

export fn advise_on_stall(stall: Mishap) -> Advice { advice.advise_on_stall(stall) }

export fn advise_on_thrill(shortfall: Shortfall) -> Advice { advice.advise_on_thrill(shortfall) }
