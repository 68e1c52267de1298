title "One arm"
connector FC  "Flight controller" pins BAT GND TX RX
connector ESC "Motor controller"  pins BAT GND TX RX
junction root

channel slot   FC   root 30  bore 5
channel inside root ESC  180 bore 6
channel clips  FC   ESC  240   # along the outside of the arm

wire plus  FC.BAT ESC.BAT red    2.4mm noisy
wire minus FC.GND ESC.GND black  2.4mm noisy
wire tx    FC.TX  ESC.RX  green  0.8mm sensitive
wire rx    ESC.TX FC.RX   yellow 0.8mm
twist tx rx
