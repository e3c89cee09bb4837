<svg xmlns="http://www.w3.org/2000/svg" width="900" height="700">
  <circle cx="244" cy="313" r="0.6" fill="#ffe9c4" opacity="0.7"/>
  <circle cx="493" cy="161" r="0.6" fill="#fff" opacity="0.25"/>
  <circle cx="414" cy="565" r="0.8" fill="#fff" opacity="0.35"/>
  <circle cx="535" cy="552" r="0.8" fill="#bcd2ff" opacity="0.35"/>
  <circle cx="849" cy="111" r="0.8" fill="#fff" opacity="0.25"/>
  <circle cx="851" cy="659" r="0.8" fill="#bcd2ff" opacity="0.35"/>
  <circle cx="171" cy="320" r="0.8" fill="#ffe9c4" opacity="0.5"/>
  <circle cx="91" cy="623" r="0.8" fill="#ffe9c4" opacity="0.7"/>
  <circle cx="521" cy="257" r="0.7" fill="#fff" opacity="0.7"/>
  <circle cx="289" cy="94" r="1" fill="#bcd2ff" opacity="0.25"/>
  <circle cx="301" cy="589" r="1.3" fill="#bcd2ff" opacity="0.35"/>
  <circle cx="426" cy="436" r="1" fill="#bcd2ff" opacity="0.7"/>
  <circle cx="465" cy="168" r="0.7" fill="#bcd2ff" opacity="0.5"/>
  <circle cx="835" cy="47" r="0.6" fill="#fff" opacity="0.7"/>
  <circle cx="644" cy="290" r="1" fill="#ffe9c4" opacity="0.7"/>
  <circle cx="720" cy="354" r="0.7" fill="#ffe9c4" opacity="0.35"/>
  <circle cx="71" cy="425" r="0.7" fill="#ffe9c4" opacity="0.7"/>
  <circle cx="285" cy="191" r="0.8" fill="#bcd2ff" opacity="0.5"/>
  <circle cx="652" cy="574" r="0.7" fill="#bcd2ff" opacity="0.25"/>
  <circle cx="862" cy="66" r="1.3" fill="#fff" opacity="0.5"/>
  <circle cx="786" cy="599" r="1" fill="#fff" opacity="0.25"/>
  <circle cx="342" cy="184" r="0.8" fill="#bcd2ff" opacity="0.25"/>
  <circle cx="46" cy="368" r="1.3" fill="#fff" opacity="0.5"/>
  <circle cx="755" cy="694" r="0.8" fill="#fff" opacity="0.5"/>
  <circle cx="298" cy="332" r="0.7" fill="#ffe9c4" opacity="0.7"/>
  <circle cx="885" cy="638" r="1.3" fill="#fff" opacity="0.5"/>
  <circle cx="635" cy="199" r="0.9" fill="#bcd2ff" opacity="0.35"/>
  <circle cx="259" cy="393" r="1" fill="#fff" opacity="0.5"/>
  <circle cx="589" cy="12" r="0.8" fill="#fff" opacity="0.7"/>
  <circle cx="176" cy="376" r="0.8" fill="#bcd2ff" opacity="0.25"/>
  <circle cx="452" cy="215" r="0.9" fill="#fff" opacity="0.25"/>
  <circle cx="63" cy="66" r="0.6" fill="#ffe9c4" opacity="0.35"/>
  <circle cx="612" cy="696" r="0.7" fill="#ffe9c4" opacity="0.25"/>
  <circle cx="562" cy="505" r="1" fill="#fff" opacity="0.5"/>
  <circle cx="39" cy="128" r="1" fill="#bcd2ff" opacity="0.7"/>
  <circle cx="670" cy="208" r="0.9" fill="#fff" opacity="0.35"/>
  <circle cx="452" cy="423" r="0.9" fill="#fff" opacity="0.35"/>
  <circle cx="434" cy="457" r="0.7" fill="#ffe9c4" opacity="0.7"/>
  <circle cx="853" cy="223" r="0.9" fill="#fff" opacity="0.25"/>
  <circle cx="40" cy="263" r="0.8" fill="#fff" opacity="0.35"/>
  <circle cx="793" cy="240" r="0.9" fill="#bcd2ff" opacity="0.35"/>
  <circle cx="335" cy="55" r="0.8" fill="#ffe9c4" opacity="0.25"/>
  <circle cx="586" cy="415" r="1.3" fill="#ffe9c4" opacity="0.25"/>
  <circle cx="509" cy="399" r="0.6" fill="#bcd2ff" opacity="0.35"/>
  <circle cx="897" cy="589" r="0.7" fill="#bcd2ff" opacity="0.5"/>
  <circle cx="675" cy="485" r="1.3" fill="#bcd2ff" opacity="0.7"/>
  <circle cx="543" cy="223" r="1.3" fill="#ffe9c4" opacity="0.5"/>
  <circle cx="349" cy="404" r="0.9" fill="#fff" opacity="0.5"/>
  <circle cx="645" cy="687" r="0.7" fill="#fff" opacity="0.7"/>
  <circle cx="637" cy="133" r="0.8" fill="#ffe9c4" opacity="0.25"/>
  <circle cx="893" cy="174" r="1.3" fill="#ffe9c4" opacity="0.7"/>
  <circle cx="585" cy="486" r="1.3" fill="#bcd2ff" opacity="0.7"/>
  <circle cx="226" cy="6" r="0.7" fill="#fff" opacity="0.25"/>
  <circle cx="627" cy="266" r="0.6" fill="#bcd2ff" opacity="0.7"/>
  <circle cx="230" cy="566" r="0.6" fill="#fff" opacity="0.35"/>
  <circle cx="690" cy="625" r="0.8" fill="#ffe9c4" opacity="0.7"/>
  <circle cx="542" cy="453" r="0.6" fill="#fff" opacity="0.25"/>
  <circle cx="715" cy="611" r="0.6" fill="#bcd2ff" opacity="0.5"/>
  <circle cx="625" cy="145" r="0.6" fill="#bcd2ff" opacity="0.25"/>
  <circle cx="789" cy="538" r="0.6" fill="#bcd2ff" opacity="0.5"/>
  <circle cx="850" cy="79" r="0.6" fill="#ffe9c4" opacity="0.7"/>
  <circle cx="393" cy="213" r="0.8" fill="#bcd2ff" opacity="0.35"/>
  <circle cx="779" cy="501" r="0.9" fill="#fff" opacity="0.25"/>
  <circle cx="120" cy="638" r="0.8" fill="#ffe9c4" opacity="0.7"/>
  <circle cx="428" cy="457" r="0.6" fill="#ffe9c4" opacity="0.35"/>
  <circle cx="655" cy="312" r="0.9" fill="#bcd2ff" opacity="0.25"/>
  <circle cx="820" cy="574" r="0.7" fill="#bcd2ff" opacity="0.35"/>
  <circle cx="183" cy="155" r="0.8" fill="#bcd2ff" opacity="0.5"/>
  <circle cx="267" cy="557" r="0.6" fill="#ffe9c4" opacity="0.35"/>
  <circle cx="8" cy="666" r="0.8" fill="#fff" opacity="0.25"/>
</svg>
