// Bottled gas, and topping up cells with it.
part of voyage

pub fn Voyage.bottled_gas(self) -> Int { @hull.total(load => load.bottled_gas) }
