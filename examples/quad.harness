# A survey quadcopter, with a controller for each motor out on its arm.
title "Survey quadcopter, main harness"
allowance 12
slack 3%

connector BAT  "Battery, XT60"     pins + -
connector PDB  "Power board"       pins IN+ IN- V1 G1 V2 G2 V3 G3 V4 G4 5V GND
connector FC   "Flight controller" pins 5V GND S1 S2 S3 S4 TX1 RX1 SCL SDA RX2 TRIG LED
connector GPS  "GPS and compass"   pins 5V GND TX RX SCL SDA
connector RX   "Radio receiver"    pins 5V GND OUT TLM
connector CAM  "Camera"            pins 5V GND TRIG
connector LAMP "Tail lamp"         pins DIN
connector ESC1 "Front right" pins V+ GND SIG A B C
connector ESC2 "Rear left"   pins V+ GND SIG A B C
connector ESC3 "Front left"  pins V+ GND SIG A B C
connector ESC4 "Rear right"  pins V+ GND SIG A B C
connector M1 Motor pins A B C
connector M2 Motor pins A B C
connector M3 Motor pins A B C
connector M4 Motor pins A B C

junction hub front rear deck mast

channel battery-bay BAT   hub   90
channel pdb-slot    PDB   hub   25
channel fc-slot     FC    hub   30
channel keel-front  hub   front 70
channel keel-rear   hub   rear  70
channel arm1        front ESC1  180
channel arm3        front ESC3  180
channel arm2        rear  ESC2  180
channel arm4        rear  ESC4  180
channel pod1        ESC1  M1    60
channel pod2        ESC2  M2    60
channel pod3        ESC3  M3    60
channel pod4        ESC4  M4    60
channel riser       hub   deck  35
channel top-plate   FC    deck  80   # The long way up, for wires that have to stay out of the riser.
channel mast-foot   deck  mast  40
channel mast-tube   mast  GPS   140
channel rx-tray     deck  RX    55
channel gimbal      deck  CAM   150

wire bat+ BAT.+ PDB.IN+ red   12awg noisy
wire bat- BAT.- PDB.IN- black 12awg noisy
wire fc+  PDB.5V  FC.5V  red   24awg
wire fc-  PDB.GND FC.GND black 24awg

wire v1   PDB.V1 ESC1.V+  red    16awg noisy
wire g1   PDB.G1 ESC1.GND black  16awg noisy
wire pwm1 FC.S1  ESC1.SIG white  28awg
wire m1a  ESC1.A M1.A     yellow 18awg noisy
wire m1b  ESC1.B M1.B     blue   18awg noisy
wire m1c  ESC1.C M1.C     violet 18awg noisy
twist m1a m1b m1c

wire v2   PDB.V2 ESC2.V+  red    16awg noisy
wire g2   PDB.G2 ESC2.GND black  16awg noisy
wire pwm2 FC.S2  ESC2.SIG white  28awg
wire m2a  ESC2.A M2.A     yellow 18awg noisy
wire m2b  ESC2.B M2.B     blue   18awg noisy
wire m2c  ESC2.C M2.C     violet 18awg noisy
twist m2a m2b m2c

wire v3   PDB.V3 ESC3.V+  red    16awg noisy
wire g3   PDB.G3 ESC3.GND black  16awg noisy
wire pwm3 FC.S3  ESC3.SIG white  28awg
wire m3a  ESC3.A M3.A     yellow 18awg noisy
wire m3b  ESC3.B M3.B     blue   18awg noisy
wire m3c  ESC3.C M3.C     violet 18awg noisy
twist m3a m3b m3c

wire v4   PDB.V4 ESC4.V+  red    16awg noisy
wire g4   PDB.G4 ESC4.GND black  16awg noisy
wire pwm4 FC.S4  ESC4.SIG white  28awg
wire m4a  ESC4.A M4.A     yellow 18awg noisy
wire m4b  ESC4.B M4.B     blue   18awg noisy
wire m4c  ESC4.C M4.C     violet 18awg noisy
twist m4a m4b m4c

wire gps+ FC.5V  GPS.5V  red    28awg
wire gps- FC.GND GPS.GND black  28awg
wire tx   FC.TX1 GPS.RX  green  28awg sensitive
wire rx   GPS.TX FC.RX1  yellow 28awg sensitive
wire scl  FC.SCL GPS.SCL blue   28awg sensitive
wire sda  FC.SDA GPS.SDA orange 28awg sensitive
twist tx rx

wire rc+  FC.5V  RX.5V  red   28awg
wire rc-  FC.GND RX.GND black 28awg
wire sbus RX.OUT FC.RX2 white 28awg sensitive

wire cam+    PDB.5V  CAM.5V   red   24awg
wire cam-    PDB.GND CAM.GND  black 24awg
wire shutter FC.TRIG CAM.TRIG brown 28awg
twist cam+ cam-
apart cam+ cam- from scl sda

# Nobody has given the tail lamp a channel yet, so this wire is drawn loose.
wire lamp FC.LED LAMP.DIN pink 28awg
