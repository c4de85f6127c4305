pointing cgde9a82faBI6d8c7efhegc29daB3H16E49G94FcBgE18G51D89B6Cda32eFGhIe9G8a4FcBh62I7caed
claiming bgdf895ac3aie7dfhb8e6bAc9dg5D81b6cG99CADeGhb67FB9c81e4db5cIa7f8aigH6bdc5fH374EbIa
naked_pair Cb78a9Ef4adibef3g85Hfdg3Iabf3a5HgB49gi8cbd1ef25dif1G8cHGe6CbDI14F3aieHbg9ab7D86ce
hidden_pair GFECH4A298dc1bIFegIb17e6ch43h9FDA5gbD1b537I6hEG6BIH4C12id8f57acFcgDa2hi515h9gCBdf
naked_triple 1b6eh3GDi37h9daE2fi5dbgfCAh6AEDI823G2iG3F5Dh1h437abfi5dcafeIh7Bg6ihb4a53ehb1cg9f4
hidden_triple ge4C216h93fighDe21hbaife3DgaIC64H2geF8EBgCa9Ddg2a59HFCbd7eafiCh53hDiBga69a683g4eb
x_wing ceg9dhB6aIB1ce687ddh6a279ce2fIhc4Ea7E4CG9aF2h1gh5fBCD9GI521c4hFH346GI1EBF1Bdh5GIc
y_wing ifh7DAE2c5cAI2F8g4bg485Ci16ahEC62gdiC971H426Efdb59Gach75CF194HB8b6d7Eci1d1ibC8FEG
swordfish b3HDieg61efi1g38Db4A7FbHei37Dfb8i1CeiH53A74bFCb1e4fig88EBGCD6A9AI48F2Ceg67CieAB8D
