# An old opera house, with a high stage, and a circle that stands on pillars.

panel,stage lip,-7,0,-1.1,7,0,0
panel,left proscenium,-6,0,0,-11,0,10
panel,right proscenium,6,0,0,11,0,10
panel,top of proscenium,-6,0,6.5,6,0,10
panel,left pillar,-4.05,-10.45,-1,-3.75,-10.45,2.6
panel,right pillar,4.05,-10.45,-1,3.75,-10.45,2.6

# With three corners, a panel can lie at any slope.
panel,circle overhang,-9,-9.5,2.3,9,-9.5,2.3,-9,-17,3.4

# curtain,NAME, two opposite corners, and the X of each end of its track
curtain,left leg 1,-7.5,2,0,-10,2,8,-3.5,-11
curtain,right leg 1,7.5,2,0,10,2,8,3.5,11
curtain,left leg 2,-7.5,4.5,0,-10,4.5,8,-3.5,-11
curtain,right leg 2,7.5,4.5,0,10,4.5,8,3.5,11
curtain,left leg 3,-7.5,7,0,-10,7,8,-3.5,-11
curtain,right leg 3,7.5,7,0,10,7,8,3.5,11

# lamp,NAME,X,Y,Z
lamp,left boom 1,-8,3.5,2
lamp,right boom 1,8,3.5,2
lamp,left boom 2,-8,6,2
lamp,right boom 2,8,6,2
lamp,left boom 3,-8,8.5,2
lamp,right boom 3,8,8.5,2

# seat,SECTION,NAME, and the X,Y,Z of the eyes
seat,Stalls,A1,-5.55,-2.88,-0.15
seat,Stalls,A2,-4.95,-3.01,-0.15
seat,Stalls,A3,-4.35,-3.12,-0.15
seat,Stalls,A4,-3.75,-3.22,-0.15
seat,Stalls,A5,-3.15,-3.3,-0.15
seat,Stalls,A6,-2.55,-3.37,-0.15
seat,Stalls,A7,-1.95,-3.42,-0.15
seat,Stalls,A8,-1.35,-3.46,-0.15
seat,Stalls,A9,-0.75,-3.49,-0.15
seat,Stalls,A10,0.75,-3.49,-0.15
seat,Stalls,A11,1.35,-3.46,-0.15
seat,Stalls,A12,1.95,-3.42,-0.15
seat,Stalls,A13,2.55,-3.37,-0.15
seat,Stalls,A14,3.15,-3.3,-0.15
seat,Stalls,A15,3.75,-3.22,-0.15
seat,Stalls,A16,4.35,-3.12,-0.15
seat,Stalls,A17,4.95,-3.01,-0.15
seat,Stalls,A18,5.55,-2.88,-0.15
seat,Stalls,B1,-6.15,-3.69,-0.06
seat,Stalls,B2,-5.55,-3.83,-0.06
seat,Stalls,B3,-4.95,-3.96,-0.06
seat,Stalls,B4,-4.35,-4.07,-0.06
seat,Stalls,B5,-3.75,-4.17,-0.06
seat,Stalls,B6,-3.15,-4.25,-0.06
seat,Stalls,B7,-2.55,-4.32,-0.06
seat,Stalls,B8,-1.95,-4.37,-0.06
seat,Stalls,B9,-1.35,-4.41,-0.06
seat,Stalls,B10,-0.75,-4.44,-0.06
seat,Stalls,B11,0.75,-4.44,-0.06
seat,Stalls,B12,1.35,-4.41,-0.06
seat,Stalls,B13,1.95,-4.37,-0.06
seat,Stalls,B14,2.55,-4.32,-0.06
seat,Stalls,B15,3.15,-4.25,-0.06
seat,Stalls,B16,3.75,-4.17,-0.06
seat,Stalls,B17,4.35,-4.07,-0.06
seat,Stalls,B18,4.95,-3.96,-0.06
seat,Stalls,B19,5.55,-3.83,-0.06
seat,Stalls,B20,6.15,-3.69,-0.06
seat,Stalls,C1,-6.75,-4.49,0.03
seat,Stalls,C2,-6.15,-4.64,0.03
seat,Stalls,C3,-5.55,-4.78,0.03
seat,Stalls,C4,-4.95,-4.91,0.03
seat,Stalls,C5,-4.35,-5.02,0.03
seat,Stalls,C6,-3.75,-5.12,0.03
seat,Stalls,C7,-3.15,-5.2,0.03
seat,Stalls,C8,-2.55,-5.27,0.03
seat,Stalls,C9,-1.95,-5.32,0.03
seat,Stalls,C10,-1.35,-5.36,0.03
seat,Stalls,C11,-0.75,-5.39,0.03
seat,Stalls,C12,0.75,-5.39,0.03
seat,Stalls,C13,1.35,-5.36,0.03
seat,Stalls,C14,1.95,-5.32,0.03
seat,Stalls,C15,2.55,-5.27,0.03
seat,Stalls,C16,3.15,-5.2,0.03
seat,Stalls,C17,3.75,-5.12,0.03
seat,Stalls,C18,4.35,-5.02,0.03
seat,Stalls,C19,4.95,-4.91,0.03
seat,Stalls,C20,5.55,-4.78,0.03
seat,Stalls,C21,6.15,-4.64,0.03
seat,Stalls,C22,6.75,-4.49,0.03
seat,Stalls,D1,-7.35,-5.27,0.12
seat,Stalls,D2,-6.75,-5.44,0.12
seat,Stalls,D3,-6.15,-5.59,0.12
seat,Stalls,D4,-5.55,-5.73,0.12
seat,Stalls,D5,-4.95,-5.86,0.12
seat,Stalls,D6,-4.35,-5.97,0.12
seat,Stalls,D7,-3.75,-6.07,0.12
seat,Stalls,D8,-3.15,-6.15,0.12
seat,Stalls,D9,-2.55,-6.22,0.12
seat,Stalls,D10,-1.95,-6.27,0.12
seat,Stalls,D11,-1.35,-6.31,0.12
seat,Stalls,D12,-0.75,-6.34,0.12
seat,Stalls,D13,0.75,-6.34,0.12
seat,Stalls,D14,1.35,-6.31,0.12
seat,Stalls,D15,1.95,-6.27,0.12
seat,Stalls,D16,2.55,-6.22,0.12
seat,Stalls,D17,3.15,-6.15,0.12
seat,Stalls,D18,3.75,-6.07,0.12
seat,Stalls,D19,4.35,-5.97,0.12
seat,Stalls,D20,4.95,-5.86,0.12
seat,Stalls,D21,5.55,-5.73,0.12
seat,Stalls,D22,6.15,-5.59,0.12
seat,Stalls,D23,6.75,-5.44,0.12
seat,Stalls,D24,7.35,-5.27,0.12
seat,Stalls,E1,-7.35,-6.22,0.21
seat,Stalls,E2,-6.75,-6.39,0.21
seat,Stalls,E3,-6.15,-6.54,0.21
seat,Stalls,E4,-5.55,-6.68,0.21
seat,Stalls,E5,-4.95,-6.81,0.21
seat,Stalls,E6,-4.35,-6.92,0.21
seat,Stalls,E7,-3.75,-7.02,0.21
seat,Stalls,E8,-3.15,-7.1,0.21
seat,Stalls,E9,-2.55,-7.17,0.21
seat,Stalls,E10,-1.95,-7.22,0.21
seat,Stalls,E11,-1.35,-7.26,0.21
seat,Stalls,E12,-0.75,-7.29,0.21
seat,Stalls,E13,0.75,-7.29,0.21
seat,Stalls,E14,1.35,-7.26,0.21
seat,Stalls,E15,1.95,-7.22,0.21
seat,Stalls,E16,2.55,-7.17,0.21
seat,Stalls,E17,3.15,-7.1,0.21
seat,Stalls,E18,3.75,-7.02,0.21
seat,Stalls,E19,4.35,-6.92,0.21
seat,Stalls,E20,4.95,-6.81,0.21
seat,Stalls,E21,5.55,-6.68,0.21
seat,Stalls,E22,6.15,-6.54,0.21
seat,Stalls,E23,6.75,-6.39,0.21
seat,Stalls,E24,7.35,-6.22,0.21
seat,Stalls,F1,-7.35,-7.17,0.3
seat,Stalls,F2,-6.75,-7.34,0.3
seat,Stalls,F3,-6.15,-7.49,0.3
seat,Stalls,F4,-5.55,-7.63,0.3
seat,Stalls,F5,-4.95,-7.76,0.3
seat,Stalls,F6,-4.35,-7.87,0.3
seat,Stalls,F7,-3.75,-7.97,0.3
seat,Stalls,F8,-3.15,-8.05,0.3
seat,Stalls,F9,-2.55,-8.12,0.3
seat,Stalls,F10,-1.95,-8.17,0.3
seat,Stalls,F11,-1.35,-8.21,0.3
seat,Stalls,F12,-0.75,-8.24,0.3
seat,Stalls,F13,0.75,-8.24,0.3
seat,Stalls,F14,1.35,-8.21,0.3
seat,Stalls,F15,1.95,-8.17,0.3
seat,Stalls,F16,2.55,-8.12,0.3
seat,Stalls,F17,3.15,-8.05,0.3
seat,Stalls,F18,3.75,-7.97,0.3
seat,Stalls,F19,4.35,-7.87,0.3
seat,Stalls,F20,4.95,-7.76,0.3
seat,Stalls,F21,5.55,-7.63,0.3
seat,Stalls,F22,6.15,-7.49,0.3
seat,Stalls,F23,6.75,-7.34,0.3
seat,Stalls,F24,7.35,-7.17,0.3
seat,Stalls,G1,-7.35,-8.12,0.39
seat,Stalls,G2,-6.75,-8.29,0.39
seat,Stalls,G3,-6.15,-8.44,0.39
seat,Stalls,G4,-5.55,-8.58,0.39
seat,Stalls,G5,-4.95,-8.71,0.39
seat,Stalls,G6,-4.35,-8.82,0.39
seat,Stalls,G7,-3.75,-8.92,0.39
seat,Stalls,G8,-3.15,-9,0.39
seat,Stalls,G9,-2.55,-9.07,0.39
seat,Stalls,G10,-1.95,-9.12,0.39
seat,Stalls,G11,-1.35,-9.16,0.39
seat,Stalls,G12,-0.75,-9.19,0.39
seat,Stalls,G13,0.75,-9.19,0.39
seat,Stalls,G14,1.35,-9.16,0.39
seat,Stalls,G15,1.95,-9.12,0.39
seat,Stalls,G16,2.55,-9.07,0.39
seat,Stalls,G17,3.15,-9,0.39
seat,Stalls,G18,3.75,-8.92,0.39
seat,Stalls,G19,4.35,-8.82,0.39
seat,Stalls,G20,4.95,-8.71,0.39
seat,Stalls,G21,5.55,-8.58,0.39
seat,Stalls,G22,6.15,-8.44,0.39
seat,Stalls,G23,6.75,-8.29,0.39
seat,Stalls,G24,7.35,-8.12,0.39
seat,Stalls,H1,-7.35,-9.07,0.48
seat,Stalls,H2,-6.75,-9.24,0.48
seat,Stalls,H3,-6.15,-9.39,0.48
seat,Stalls,H4,-5.55,-9.53,0.48
seat,Stalls,H5,-4.95,-9.66,0.48
seat,Stalls,H6,-4.35,-9.77,0.48
seat,Stalls,H7,-3.75,-9.87,0.48
seat,Stalls,H8,-3.15,-9.95,0.48
seat,Stalls,H9,-2.55,-10.02,0.48
seat,Stalls,H10,-1.95,-10.07,0.48
seat,Stalls,H11,-1.35,-10.11,0.48
seat,Stalls,H12,-0.75,-10.14,0.48
seat,Stalls,H13,0.75,-10.14,0.48
seat,Stalls,H14,1.35,-10.11,0.48
seat,Stalls,H15,1.95,-10.07,0.48
seat,Stalls,H16,2.55,-10.02,0.48
seat,Stalls,H17,3.15,-9.95,0.48
seat,Stalls,H18,3.75,-9.87,0.48
seat,Stalls,H19,4.35,-9.77,0.48
seat,Stalls,H20,4.95,-9.66,0.48
seat,Stalls,H21,5.55,-9.53,0.48
seat,Stalls,H22,6.15,-9.39,0.48
seat,Stalls,H23,6.75,-9.24,0.48
seat,Stalls,H24,7.35,-9.07,0.48
seat,Stalls,J1,-7.35,-10.02,0.57
seat,Stalls,J2,-6.75,-10.19,0.57
seat,Stalls,J3,-6.15,-10.34,0.57
seat,Stalls,J4,-5.55,-10.48,0.57
seat,Stalls,J5,-4.95,-10.61,0.57
seat,Stalls,J6,-4.35,-10.72,0.57
seat,Stalls,J7,-3.75,-10.82,0.57
seat,Stalls,J8,-3.15,-10.9,0.57
seat,Stalls,J9,-2.55,-10.97,0.57
seat,Stalls,J10,-1.95,-11.02,0.57
seat,Stalls,J11,-1.35,-11.06,0.57
seat,Stalls,J12,-0.75,-11.09,0.57
seat,Stalls,J13,0.75,-11.09,0.57
seat,Stalls,J14,1.35,-11.06,0.57
seat,Stalls,J15,1.95,-11.02,0.57
seat,Stalls,J16,2.55,-10.97,0.57
seat,Stalls,J17,3.15,-10.9,0.57
seat,Stalls,J18,3.75,-10.82,0.57
seat,Stalls,J19,4.35,-10.72,0.57
seat,Stalls,J20,4.95,-10.61,0.57
seat,Stalls,J21,5.55,-10.48,0.57
seat,Stalls,J22,6.15,-10.34,0.57
seat,Stalls,J23,6.75,-10.19,0.57
seat,Stalls,J24,7.35,-10.02,0.57
seat,Stalls,K1,-7.35,-10.97,0.66
seat,Stalls,K2,-6.75,-11.14,0.66
seat,Stalls,K3,-6.15,-11.29,0.66
seat,Stalls,K4,-5.55,-11.43,0.66
seat,Stalls,K5,-4.95,-11.56,0.66
seat,Stalls,K6,-4.35,-11.67,0.66
seat,Stalls,K7,-3.75,-11.77,0.66
seat,Stalls,K8,-3.15,-11.85,0.66
seat,Stalls,K9,-2.55,-11.92,0.66
seat,Stalls,K10,-1.95,-11.97,0.66
seat,Stalls,K11,-1.35,-12.01,0.66
seat,Stalls,K12,-0.75,-12.04,0.66
seat,Stalls,K13,0.75,-12.04,0.66
seat,Stalls,K14,1.35,-12.01,0.66
seat,Stalls,K15,1.95,-11.97,0.66
seat,Stalls,K16,2.55,-11.92,0.66
seat,Stalls,K17,3.15,-11.85,0.66
seat,Stalls,K18,3.75,-11.77,0.66
seat,Stalls,K19,4.35,-11.67,0.66
seat,Stalls,K20,4.95,-11.56,0.66
seat,Stalls,K21,5.55,-11.43,0.66
seat,Stalls,K22,6.15,-11.29,0.66
seat,Stalls,K23,6.75,-11.14,0.66
seat,Stalls,K24,7.35,-10.97,0.66
seat,Stalls,L1,-7.35,-11.92,0.75
seat,Stalls,L2,-6.75,-12.09,0.75
seat,Stalls,L3,-6.15,-12.24,0.75
seat,Stalls,L4,-5.55,-12.38,0.75
seat,Stalls,L5,-4.95,-12.51,0.75
seat,Stalls,L6,-4.35,-12.62,0.75
seat,Stalls,L7,-3.75,-12.72,0.75
seat,Stalls,L8,-3.15,-12.8,0.75
seat,Stalls,L9,-2.55,-12.87,0.75
seat,Stalls,L10,-1.95,-12.92,0.75
seat,Stalls,L11,-1.35,-12.96,0.75
seat,Stalls,L12,-0.75,-12.99,0.75
seat,Stalls,L13,0.75,-12.99,0.75
seat,Stalls,L14,1.35,-12.96,0.75
seat,Stalls,L15,1.95,-12.92,0.75
seat,Stalls,L16,2.55,-12.87,0.75
seat,Stalls,L17,3.15,-12.8,0.75
seat,Stalls,L18,3.75,-12.72,0.75
seat,Stalls,L19,4.35,-12.62,0.75
seat,Stalls,L20,4.95,-12.51,0.75
seat,Stalls,L21,5.55,-12.38,0.75
seat,Stalls,L22,6.15,-12.24,0.75
seat,Stalls,L23,6.75,-12.09,0.75
seat,Stalls,L24,7.35,-11.92,0.75
seat,Stalls,M1,-7.35,-12.87,0.84
seat,Stalls,M2,-6.75,-13.04,0.84
seat,Stalls,M3,-6.15,-13.19,0.84
seat,Stalls,M4,-5.55,-13.33,0.84
seat,Stalls,M5,-4.95,-13.46,0.84
seat,Stalls,M6,-4.35,-13.57,0.84
seat,Stalls,M7,-3.75,-13.67,0.84
seat,Stalls,M8,-3.15,-13.75,0.84
seat,Stalls,M9,-2.55,-13.82,0.84
seat,Stalls,M10,-1.95,-13.87,0.84
seat,Stalls,M11,-1.35,-13.91,0.84
seat,Stalls,M12,-0.75,-13.94,0.84
seat,Stalls,M13,0.75,-13.94,0.84
seat,Stalls,M14,1.35,-13.91,0.84
seat,Stalls,M15,1.95,-13.87,0.84
seat,Stalls,M16,2.55,-13.82,0.84
seat,Stalls,M17,3.15,-13.75,0.84
seat,Stalls,M18,3.75,-13.67,0.84
seat,Stalls,M19,4.35,-13.57,0.84
seat,Stalls,M20,4.95,-13.46,0.84
seat,Stalls,M21,5.55,-13.33,0.84
seat,Stalls,M22,6.15,-13.19,0.84
seat,Stalls,M23,6.75,-13.04,0.84
seat,Stalls,M24,7.35,-12.87,0.84
seat,Stalls,N1,-7.35,-13.82,0.93
seat,Stalls,N2,-6.75,-13.99,0.93
seat,Stalls,N3,-6.15,-14.14,0.93
seat,Stalls,N4,-5.55,-14.28,0.93
seat,Stalls,N5,-4.95,-14.41,0.93
seat,Stalls,N6,-4.35,-14.52,0.93
seat,Stalls,N7,-3.75,-14.62,0.93
seat,Stalls,N8,-3.15,-14.7,0.93
seat,Stalls,N9,-2.55,-14.77,0.93
seat,Stalls,N10,-1.95,-14.82,0.93
seat,Stalls,N11,-1.35,-14.86,0.93
seat,Stalls,N12,-0.75,-14.89,0.93
seat,Stalls,N13,0.75,-14.89,0.93
seat,Stalls,N14,1.35,-14.86,0.93
seat,Stalls,N15,1.95,-14.82,0.93
seat,Stalls,N16,2.55,-14.77,0.93
seat,Stalls,N17,3.15,-14.7,0.93
seat,Stalls,N18,3.75,-14.62,0.93
seat,Stalls,N19,4.35,-14.52,0.93
seat,Stalls,N20,4.95,-14.41,0.93
seat,Stalls,N21,5.55,-14.28,0.93
seat,Stalls,N22,6.15,-14.14,0.93
seat,Stalls,N23,6.75,-13.99,0.93
seat,Stalls,N24,7.35,-13.82,0.93
seat,Circle,A1,-7.95,-9.6,3.9
seat,Circle,A2,-7.35,-9.88,3.9
seat,Circle,A3,-6.75,-10.13,3.9
seat,Circle,A4,-6.15,-10.37,3.9
seat,Circle,A5,-5.55,-10.58,3.9
seat,Circle,A6,-4.95,-10.76,3.9
seat,Circle,A7,-4.35,-10.93,3.9
seat,Circle,A8,-3.75,-11.08,3.9
seat,Circle,A9,-3.15,-11.2,3.9
seat,Circle,A10,-2.55,-11.3,3.9
seat,Circle,A11,-1.95,-11.39,3.9
seat,Circle,A12,-1.35,-11.45,3.9
seat,Circle,A13,-0.75,-11.48,3.9
seat,Circle,A14,0.75,-11.48,3.9
seat,Circle,A15,1.35,-11.45,3.9
seat,Circle,A16,1.95,-11.39,3.9
seat,Circle,A17,2.55,-11.3,3.9
seat,Circle,A18,3.15,-11.2,3.9
seat,Circle,A19,3.75,-11.08,3.9
seat,Circle,A20,4.35,-10.93,3.9
seat,Circle,A21,4.95,-10.76,3.9
seat,Circle,A22,5.55,-10.58,3.9
seat,Circle,A23,6.15,-10.37,3.9
seat,Circle,A24,6.75,-10.13,3.9
seat,Circle,A25,7.35,-9.88,3.9
seat,Circle,A26,7.95,-9.6,3.9
seat,Circle,B1,-7.95,-10.55,4.3
seat,Circle,B2,-7.35,-10.83,4.3
seat,Circle,B3,-6.75,-11.08,4.3
seat,Circle,B4,-6.15,-11.32,4.3
seat,Circle,B5,-5.55,-11.53,4.3
seat,Circle,B6,-4.95,-11.71,4.3
seat,Circle,B7,-4.35,-11.88,4.3
seat,Circle,B8,-3.75,-12.03,4.3
seat,Circle,B9,-3.15,-12.15,4.3
seat,Circle,B10,-2.55,-12.25,4.3
seat,Circle,B11,-1.95,-12.34,4.3
seat,Circle,B12,-1.35,-12.4,4.3
seat,Circle,B13,-0.75,-12.43,4.3
seat,Circle,B14,0.75,-12.43,4.3
seat,Circle,B15,1.35,-12.4,4.3
seat,Circle,B16,1.95,-12.34,4.3
seat,Circle,B17,2.55,-12.25,4.3
seat,Circle,B18,3.15,-12.15,4.3
seat,Circle,B19,3.75,-12.03,4.3
seat,Circle,B20,4.35,-11.88,4.3
seat,Circle,B21,4.95,-11.71,4.3
seat,Circle,B22,5.55,-11.53,4.3
seat,Circle,B23,6.15,-11.32,4.3
seat,Circle,B24,6.75,-11.08,4.3
seat,Circle,B25,7.35,-10.83,4.3
seat,Circle,B26,7.95,-10.55,4.3
seat,Circle,C1,-7.95,-11.5,4.7
seat,Circle,C2,-7.35,-11.78,4.7
seat,Circle,C3,-6.75,-12.03,4.7
seat,Circle,C4,-6.15,-12.27,4.7
seat,Circle,C5,-5.55,-12.48,4.7
seat,Circle,C6,-4.95,-12.66,4.7
seat,Circle,C7,-4.35,-12.83,4.7
seat,Circle,C8,-3.75,-12.98,4.7
seat,Circle,C9,-3.15,-13.1,4.7
seat,Circle,C10,-2.55,-13.2,4.7
seat,Circle,C11,-1.95,-13.29,4.7
seat,Circle,C12,-1.35,-13.35,4.7
seat,Circle,C13,-0.75,-13.38,4.7
seat,Circle,C14,0.75,-13.38,4.7
seat,Circle,C15,1.35,-13.35,4.7
seat,Circle,C16,1.95,-13.29,4.7
seat,Circle,C17,2.55,-13.2,4.7
seat,Circle,C18,3.15,-13.1,4.7
seat,Circle,C19,3.75,-12.98,4.7
seat,Circle,C20,4.35,-12.83,4.7
seat,Circle,C21,4.95,-12.66,4.7
seat,Circle,C22,5.55,-12.48,4.7
seat,Circle,C23,6.15,-12.27,4.7
seat,Circle,C24,6.75,-12.03,4.7
seat,Circle,C25,7.35,-11.78,4.7
seat,Circle,C26,7.95,-11.5,4.7
seat,Circle,D1,-7.95,-12.45,5.1
seat,Circle,D2,-7.35,-12.73,5.1
seat,Circle,D3,-6.75,-12.98,5.1
seat,Circle,D4,-6.15,-13.22,5.1
seat,Circle,D5,-5.55,-13.43,5.1
seat,Circle,D6,-4.95,-13.61,5.1
seat,Circle,D7,-4.35,-13.78,5.1
seat,Circle,D8,-3.75,-13.93,5.1
seat,Circle,D9,-3.15,-14.05,5.1
seat,Circle,D10,-2.55,-14.15,5.1
seat,Circle,D11,-1.95,-14.24,5.1
seat,Circle,D12,-1.35,-14.3,5.1
seat,Circle,D13,-0.75,-14.33,5.1
seat,Circle,D14,0.75,-14.33,5.1
seat,Circle,D15,1.35,-14.3,5.1
seat,Circle,D16,1.95,-14.24,5.1
seat,Circle,D17,2.55,-14.15,5.1
seat,Circle,D18,3.15,-14.05,5.1
seat,Circle,D19,3.75,-13.93,5.1
seat,Circle,D20,4.35,-13.78,5.1
seat,Circle,D21,4.95,-13.61,5.1
seat,Circle,D22,5.55,-13.43,5.1
seat,Circle,D23,6.15,-13.22,5.1
seat,Circle,D24,6.75,-12.98,5.1
seat,Circle,D25,7.35,-12.73,5.1
seat,Circle,D26,7.95,-12.45,5.1
