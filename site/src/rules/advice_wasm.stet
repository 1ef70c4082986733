// The advice's entry points in Wasm, which runs trial days about three times as fast. Only a worker
// may call them, or the page would have to download the Wasm before starting.
import ./advice { Advice }
import ./mishap { Mishap }
import ./shortfall { Shortfall }

export fn advise_on_fall(fall: Mishap) -> Advice { advice.advise_on_fall(fall) }

export fn advise_on_stall(stall: Mishap) -> Advice { advice.advise_on_stall(stall) }

export fn advise_on_thrill(shortfall: Shortfall) -> Advice { advice.advise_on_thrill(shortfall) }
