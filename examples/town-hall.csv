# A wide, shallow hall with little room in the wings.

panel,left wall,-7,0,0,-10,0,7
panel,right wall,7,0,0,10,0,7

# curtain,NAME, two opposite corners, and the X of each end of its track
curtain,left leg 1,-5,2.5,0,-7,2.5,8,-4,-8.5
curtain,right leg 1,5,2.5,0,7,2.5,8,4,8.5
curtain,left leg 2,-5,6,0,-7,6,8,-4,-8.5
curtain,right leg 2,5,6,0,7,6,8,4,8.5

# lamp,NAME,X,Y,Z
lamp,left boom 1,-7.6,4,2
lamp,right boom 1,7.6,4,2
lamp,left boom 2,-7.6,7.5,2
lamp,right boom 2,7.6,7.5,2

# seat,SECTION,NAME, and the X,Y,Z of the eyes
seat,Floor,A1,-7.35,-2.19,1.1
seat,Floor,A2,-6.75,-2.32,1.1
seat,Floor,A3,-6.15,-2.43,1.1
seat,Floor,A4,-5.55,-2.54,1.1
seat,Floor,A5,-4.95,-2.63,1.1
seat,Floor,A6,-4.35,-2.72,1.1
seat,Floor,A7,-3.75,-2.79,1.1
seat,Floor,A8,-3.15,-2.85,1.1
seat,Floor,A9,-2.55,-2.9,1.1
seat,Floor,A10,-1.95,-2.94,1.1
seat,Floor,A11,-1.35,-2.97,1.1
seat,Floor,A12,-0.75,-2.99,1.1
seat,Floor,A13,0.75,-2.99,1.1
seat,Floor,A14,1.35,-2.97,1.1
seat,Floor,A15,1.95,-2.94,1.1
seat,Floor,A16,2.55,-2.9,1.1
seat,Floor,A17,3.15,-2.85,1.1
seat,Floor,A18,3.75,-2.79,1.1
seat,Floor,A19,4.35,-2.72,1.1
seat,Floor,A20,4.95,-2.63,1.1
seat,Floor,A21,5.55,-2.54,1.1
seat,Floor,A22,6.15,-2.43,1.1
seat,Floor,A23,6.75,-2.32,1.1
seat,Floor,A24,7.35,-2.19,1.1
seat,Floor,B1,-7.35,-3.14,1.4
seat,Floor,B2,-6.75,-3.27,1.4
seat,Floor,B3,-6.15,-3.38,1.4
seat,Floor,B4,-5.55,-3.49,1.4
seat,Floor,B5,-4.95,-3.58,1.4
seat,Floor,B6,-4.35,-3.67,1.4
seat,Floor,B7,-3.75,-3.74,1.4
seat,Floor,B8,-3.15,-3.8,1.4
seat,Floor,B9,-2.55,-3.85,1.4
seat,Floor,B10,-1.95,-3.89,1.4
seat,Floor,B11,-1.35,-3.92,1.4
seat,Floor,B12,-0.75,-3.94,1.4
seat,Floor,B13,0.75,-3.94,1.4
seat,Floor,B14,1.35,-3.92,1.4
seat,Floor,B15,1.95,-3.89,1.4
seat,Floor,B16,2.55,-3.85,1.4
seat,Floor,B17,3.15,-3.8,1.4
seat,Floor,B18,3.75,-3.74,1.4
seat,Floor,B19,4.35,-3.67,1.4
seat,Floor,B20,4.95,-3.58,1.4
seat,Floor,B21,5.55,-3.49,1.4
seat,Floor,B22,6.15,-3.38,1.4
seat,Floor,B23,6.75,-3.27,1.4
seat,Floor,B24,7.35,-3.14,1.4
seat,Floor,C1,-7.95,-3.95,1.7
seat,Floor,C2,-7.35,-4.09,1.7
seat,Floor,C3,-6.75,-4.22,1.7
seat,Floor,C4,-6.15,-4.33,1.7
seat,Floor,C5,-5.55,-4.44,1.7
seat,Floor,C6,-4.95,-4.53,1.7
seat,Floor,C7,-4.35,-4.62,1.7
seat,Floor,C8,-3.75,-4.69,1.7
seat,Floor,C9,-3.15,-4.75,1.7
seat,Floor,C10,-2.55,-4.8,1.7
seat,Floor,C11,-1.95,-4.84,1.7
seat,Floor,C12,-1.35,-4.87,1.7
seat,Floor,C13,-0.75,-4.89,1.7
seat,Floor,C14,0.75,-4.89,1.7
seat,Floor,C15,1.35,-4.87,1.7
seat,Floor,C16,1.95,-4.84,1.7
seat,Floor,C17,2.55,-4.8,1.7
seat,Floor,C18,3.15,-4.75,1.7
seat,Floor,C19,3.75,-4.69,1.7
seat,Floor,C20,4.35,-4.62,1.7
seat,Floor,C21,4.95,-4.53,1.7
seat,Floor,C22,5.55,-4.44,1.7
seat,Floor,C23,6.15,-4.33,1.7
seat,Floor,C24,6.75,-4.22,1.7
seat,Floor,C25,7.35,-4.09,1.7
seat,Floor,C26,7.95,-3.95,1.7
seat,Floor,D1,-7.95,-4.9,2
seat,Floor,D2,-7.35,-5.04,2
seat,Floor,D3,-6.75,-5.17,2
seat,Floor,D4,-6.15,-5.28,2
seat,Floor,D5,-5.55,-5.39,2
seat,Floor,D6,-4.95,-5.48,2
seat,Floor,D7,-4.35,-5.57,2
seat,Floor,D8,-3.75,-5.64,2
seat,Floor,D9,-3.15,-5.7,2
seat,Floor,D10,-2.55,-5.75,2
seat,Floor,D11,-1.95,-5.79,2
seat,Floor,D12,-1.35,-5.82,2
seat,Floor,D13,-0.75,-5.84,2
seat,Floor,D14,0.75,-5.84,2
seat,Floor,D15,1.35,-5.82,2
seat,Floor,D16,1.95,-5.79,2
seat,Floor,D17,2.55,-5.75,2
seat,Floor,D18,3.15,-5.7,2
seat,Floor,D19,3.75,-5.64,2
seat,Floor,D20,4.35,-5.57,2
seat,Floor,D21,4.95,-5.48,2
seat,Floor,D22,5.55,-5.39,2
seat,Floor,D23,6.15,-5.28,2
seat,Floor,D24,6.75,-5.17,2
seat,Floor,D25,7.35,-5.04,2
seat,Floor,D26,7.95,-4.9,2
seat,Floor,E1,-8.55,-5.7,2.3
seat,Floor,E2,-7.95,-5.85,2.3
seat,Floor,E3,-7.35,-5.99,2.3
seat,Floor,E4,-6.75,-6.12,2.3
seat,Floor,E5,-6.15,-6.23,2.3
seat,Floor,E6,-5.55,-6.34,2.3
seat,Floor,E7,-4.95,-6.43,2.3
seat,Floor,E8,-4.35,-6.52,2.3
seat,Floor,E9,-3.75,-6.59,2.3
seat,Floor,E10,-3.15,-6.65,2.3
seat,Floor,E11,-2.55,-6.7,2.3
seat,Floor,E12,-1.95,-6.74,2.3
seat,Floor,E13,-1.35,-6.77,2.3
seat,Floor,E14,-0.75,-6.79,2.3
seat,Floor,E15,0.75,-6.79,2.3
seat,Floor,E16,1.35,-6.77,2.3
seat,Floor,E17,1.95,-6.74,2.3
seat,Floor,E18,2.55,-6.7,2.3
seat,Floor,E19,3.15,-6.65,2.3
seat,Floor,E20,3.75,-6.59,2.3
seat,Floor,E21,4.35,-6.52,2.3
seat,Floor,E22,4.95,-6.43,2.3
seat,Floor,E23,5.55,-6.34,2.3
seat,Floor,E24,6.15,-6.23,2.3
seat,Floor,E25,6.75,-6.12,2.3
seat,Floor,E26,7.35,-5.99,2.3
seat,Floor,E27,7.95,-5.85,2.3
seat,Floor,E28,8.55,-5.7,2.3
seat,Floor,F1,-8.55,-6.65,2.6
seat,Floor,F2,-7.95,-6.8,2.6
seat,Floor,F3,-7.35,-6.94,2.6
seat,Floor,F4,-6.75,-7.07,2.6
seat,Floor,F5,-6.15,-7.18,2.6
seat,Floor,F6,-5.55,-7.29,2.6
seat,Floor,F7,-4.95,-7.38,2.6
seat,Floor,F8,-4.35,-7.47,2.6
seat,Floor,F9,-3.75,-7.54,2.6
seat,Floor,F10,-3.15,-7.6,2.6
seat,Floor,F11,-2.55,-7.65,2.6
seat,Floor,F12,-1.95,-7.69,2.6
seat,Floor,F13,-1.35,-7.72,2.6
seat,Floor,F14,-0.75,-7.74,2.6
seat,Floor,F15,0.75,-7.74,2.6
seat,Floor,F16,1.35,-7.72,2.6
seat,Floor,F17,1.95,-7.69,2.6
seat,Floor,F18,2.55,-7.65,2.6
seat,Floor,F19,3.15,-7.6,2.6
seat,Floor,F20,3.75,-7.54,2.6
seat,Floor,F21,4.35,-7.47,2.6
seat,Floor,F22,4.95,-7.38,2.6
seat,Floor,F23,5.55,-7.29,2.6
seat,Floor,F24,6.15,-7.18,2.6
seat,Floor,F25,6.75,-7.07,2.6
seat,Floor,F26,7.35,-6.94,2.6
seat,Floor,F27,7.95,-6.8,2.6
seat,Floor,F28,8.55,-6.65,2.6
seat,Floor,G1,-9.15,-7.44,2.9
seat,Floor,G2,-8.55,-7.6,2.9
seat,Floor,G3,-7.95,-7.75,2.9
seat,Floor,G4,-7.35,-7.89,2.9
seat,Floor,G5,-6.75,-8.02,2.9
seat,Floor,G6,-6.15,-8.13,2.9
seat,Floor,G7,-5.55,-8.24,2.9
seat,Floor,G8,-4.95,-8.33,2.9
seat,Floor,G9,-4.35,-8.42,2.9
seat,Floor,G10,-3.75,-8.49,2.9
seat,Floor,G11,-3.15,-8.55,2.9
seat,Floor,G12,-2.55,-8.6,2.9
seat,Floor,G13,-1.95,-8.64,2.9
seat,Floor,G14,-1.35,-8.67,2.9
seat,Floor,G15,-0.75,-8.69,2.9
seat,Floor,G16,0.75,-8.69,2.9
seat,Floor,G17,1.35,-8.67,2.9
seat,Floor,G18,1.95,-8.64,2.9
seat,Floor,G19,2.55,-8.6,2.9
seat,Floor,G20,3.15,-8.55,2.9
seat,Floor,G21,3.75,-8.49,2.9
seat,Floor,G22,4.35,-8.42,2.9
seat,Floor,G23,4.95,-8.33,2.9
seat,Floor,G24,5.55,-8.24,2.9
seat,Floor,G25,6.15,-8.13,2.9
seat,Floor,G26,6.75,-8.02,2.9
seat,Floor,G27,7.35,-7.89,2.9
seat,Floor,G28,7.95,-7.75,2.9
seat,Floor,G29,8.55,-7.6,2.9
seat,Floor,G30,9.15,-7.44,2.9
