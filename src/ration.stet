// How much water one paddy gets. All amounts are seconds with the gate open.
import ./controller { Positive }

pub data Ration { share: Positive }
