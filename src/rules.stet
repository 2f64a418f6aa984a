// What the operator chooses for a lobby.
import ./players { Band }

pub data Rules { initial_band: Band }
